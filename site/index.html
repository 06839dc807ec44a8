<!doctype html>
<html lang="en">
<head>
  <meta charset="utf-8">
  <meta name="viewport" content="width=device-width, initial-scale=1">
  <meta name="description" content="Build a termite mound whose chimneys air its fungus gardens by day and by night.">
  <title>A Mound That Breathes</title>
  %SCRIPTS%
  %STYLES%
</head>
<body></body>
</html>
