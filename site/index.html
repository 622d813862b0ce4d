<!doctype html>
<html lang="en">
<head>
  <meta charset="utf-8">
  <meta name="viewport" content="width=device-width, initial-scale=1">
  <title>Air for the Photo Dive</title>
  <meta name="description" content="Drag a dive's depth over time, and see how lingering at each subject drains the tank.">
  <link rel="icon" href="/art/seahorse.svg">
  %SCRIPTS%
  %STYLES%
</head>
<body></body>
</html>
