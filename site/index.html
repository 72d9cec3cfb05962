<!doctype html>
<html lang="en">
<head>
  <meta charset="utf-8">
  <meta name="viewport" content="width=device-width, initial-scale=1">
  <meta name="description" content="Play a floating ball that halves after each stroke, from the ocean to a rock pool.">
  <title>Golf Along an Endless Coast</title>
  %SCRIPTS%
  %STYLES%
</head>
<body></body>
</html>
