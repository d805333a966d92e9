<!doctype html>
<html lang="en">
<head>
  <meta charset="utf-8">
  <meta name="viewport" content="width=device-width, initial-scale=1">
  <title>Milking Robot Morning</title>
  <meta name="description" content="120 cows, two milking robots, and one farmer who has to choose which cows to fetch.">
  %SCRIPTS%
  %STYLES%
</head>
<body></body>
</html>
