<!doctype html>
<html lang="en">
<head>
  <meta charset="utf-8">
  <meta name="viewport" content="width=device-width, initial-scale=1">
  <title>The Endless Stair Town</title>
  <meta name="description" content="Build an isometric town where whatever seems to touch really does, so stairs climb forever and streams feed their own sources.">
  <link rel="icon" href="/icon.svg">
  %SCRIPTS%
  %STYLES%
</head>
<body></body>
</html>
