<!doctype html>
<html lang="en">
<head>
  <meta charset="utf-8">
  <meta name="viewport" content="width=device-width, initial-scale=1">
  <meta name="description" content="A whip's pairing book: see who can miss a day's votes without changing a result.">
  <title>Paired Off</title>
  %SCRIPTS%
  %STYLES%
</head>
<body></body>
</html>
