<!doctype html>
<html lang="en">
<head>
  <meta charset="utf-8">
  <meta name="viewport" content="width=device-width, initial-scale=1">
  <meta name="description" content="Draw your dash across a turning carousel, and steal a seat before the music stops.">
  <link rel="icon" href="/icon.svg">
  <title>Musical Chairs on the Carousel</title>
  %SCRIPTS%
  %STYLES%
</head>
<body></body>
</html>
