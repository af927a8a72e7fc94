<!doctype html>
<html lang="en">
<head>
  <meta charset="utf-8">
  <meta name="viewport" content="width=device-width, initial-scale=1">
  <title>A Road for Square Wheels</title>
  <meta name="description" content="Hold and release to cast a road that fits a square wheel, and keep the soup in its bowl.">
  <link rel="icon" href="icon.svg">
  %SCRIPTS%
  %STYLES%
</head>
<body></body>
</html>
