<!doctype html>
<html lang="en" class="dark">
<head>
  <meta charset="utf-8">
  <meta name="viewport" content="width=device-width, initial-scale=1">
  <title>Peg Star Dice</title>
  <meta name="description" content="Draft dice, skip your thread around a ring of pegs, and close a star before it snaps.">
  <link rel="icon" href="/star.svg">
  %SCRIPTS%
  %STYLES%
</head>
<body></body>
</html>
