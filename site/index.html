<!doctype html>
<html lang="en">
<head>
  <meta charset="utf-8">
  <meta name="viewport" content="width=device-width, initial-scale=1">
  <title>Unrolling the Market Prints</title>
  %SCRIPTS%
  %STYLES%
</head>
<body></body>
</html>
