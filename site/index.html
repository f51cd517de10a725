<!doctype html>
<html lang="en">
<head>
  <meta charset="utf-8">
  <meta name="viewport" content="width=device-width, initial-scale=1">
  <title>Only Seven Rails</title>
  <meta name="description" content="Program a crane to cross a whole landscape on seven pieces of track.">
  %SCRIPTS%
  %STYLES%
</head>
<body></body>
</html>
