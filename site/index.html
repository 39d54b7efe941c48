<!doctype html>
<html lang="en">
<head>
  <meta charset="utf-8">
  <meta name="viewport" content="width=device-width, initial-scale=1">
  <title>The Painter Stays Silent</title>
  <link rel="icon" href="/seal.svg">
  %SCRIPTS%
  %STYLES%
</head>
<body></body>
</html>
