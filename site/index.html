<!doctype html>
<html lang="en">
<head>
  <meta charset="utf-8">
  <meta name="viewport" content="width=device-width, initial-scale=1">
  <title>Late to the Scene</title>
  <meta name="description" content="See why assets pop in late on a recorded route through a game, and how early each had to be requested.">
  %SCRIPTS%
  %STYLES%
</head>
<body></body>
</html>
