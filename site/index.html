<!doctype html>
<html lang="en">
<head>
  <meta charset="utf-8">
  <meta name="viewport" content="width=device-width, initial-scale=1">
  <title>How Stale Is That Mirror</title>
  <meta name="description" content="Find the worst delay before a release reaches each download mirror, and shift their schedules to shorten it.">
  <link rel="icon" href="/icon.svg">
  %SCRIPTS%
  %STYLES%
</head>
<body></body>
</html>
