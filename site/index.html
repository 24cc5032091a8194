<!doctype html>
<html lang="en">
<head>
  <meta charset="utf-8">
  <meta name="viewport" content="width=device-width, initial-scale=1">
  <title>Sailing Toward Older Islands</title>
  <meta name="description" content="Sail down a chain of volcanic islands, half above and half below the water, and watch time turn peaks into coral rings.">
  %SCRIPTS%
  %STYLES%
</head>
<body></body>
</html>
