<!doctype html>
<html lang="en">
<head>
  <meta charset="utf-8">
  <meta name="viewport" content="width=device-width, initial-scale=1">
  <meta name="description" content="Plan a drone survey, and see where hills shrink the photographs' overlap.">
  <link rel="icon" href="/icon.svg">
  <title>Aerial Photo Overlap Planner</title>
  %SCRIPTS%
  %STYLES%
</head>
<body></body>
</html>
