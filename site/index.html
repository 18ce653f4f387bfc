<!doctype html>
<html lang="en">
<head>
  <meta charset="utf-8">
  <meta name="viewport" content="width=device-width, initial-scale=1">
  <meta name="description" content="Winds years of bird sightings into a spiral of feathers, and finds each species' season.">
  <title>The Hummingbird Year</title>
  %SCRIPTS%
  %STYLES%
</head>
<body></body>
</html>
