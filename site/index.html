<!doctype html>
<html lang="en">
<head>
  <meta charset="utf-8">
  <meta name="viewport" content="width=device-width, initial-scale=1">
  <title>Returned With Corrections</title>
  <meta name="description" content="A puzzle about an office that never says why, and a permit to keep a goose.">
  <link rel="icon" href="/goose.svg">
  %SCRIPTS%
  %STYLES%
</head>
<body></body>
</html>
