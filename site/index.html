<!doctype html>
<html lang="en">
<head>
  <meta charset="utf-8">
  <meta name="viewport" content="width=device-width, initial-scale=1">
  <title>Three Millimeters, One Truck</title>
  <meta name="description" content="Drag one side of a cereal box, and watch the change jump through cases, pallets and trucks.">
  %SCRIPTS%
  %STYLES%
</head>
<body></body>
</html>
