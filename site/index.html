<!doctype html>
<html lang="en">
<head>
  <meta charset="utf-8">
  <meta name="viewport" content="width=device-width, initial-scale=1">
  <meta name="description" content="The movers forgot their dolly. Keep a piano rolling downhill on five skateboards.">
  <title>Piano on Skateboards</title>
  %SCRIPTS%
  %STYLES%
</head>
<body></body>
</html>
