// Where things lie on the stage, for both the drawing and the pointer that aims at it.

pub const stage_width = 900.0
pub const stage_height = 386.0
pub const center_x = 450.0
pub const bridge_y = 325.0

// A unit of the drawing is a millimeter of the bow. The cello is drawn larger, to give room to aim.
pub const units_per_millimeter = 2.4
