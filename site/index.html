<!doctype html>
<html lang="en">
<head>
  <meta charset="utf-8">
  <meta name="viewport" content="width=device-width, initial-scale=1">
  <title>First Cello Bow</title>
  <meta name="description" content="Bow a simulated cello string that can sing, whistle or crunch, and find where the good tone lies.">
  %SCRIPTS%
  %STYLES%
</head>
<body></body>
</html>
