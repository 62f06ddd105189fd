<!doctype html>
<html lang="en" class="dark">
<head>
  <meta charset="utf-8">
  <meta name="viewport" content="width=device-width, initial-scale=1">
  <meta name="description" content="Full sports coverage of forty butterflies queuing for a turtle's tears.">
  <title>Live From the Turtle's Eye</title>
  %SCRIPTS%
  %STYLES%
</head>
<body></body>
</html>
