<!doctype html>
<html lang="en">
<head>
  <meta charset="utf-8">
  <meta name="viewport" content="width=device-width, initial-scale=1">
  <title>Enough Ways Out</title>
  <meta name="description" content="Walk a floor door by door, and find how many people it can hold and what limits that.">
  %SCRIPTS%
  %STYLES%
</head>
<body></body>
</html>
