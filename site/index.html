<!doctype html>
<html lang="en">
<head>
  <meta charset="utf-8">
  <meta name="viewport" content="width=device-width, initial-scale=1">
  <title>The Resting Shore</title>
  <meta name="description" content="Try cutting heights and rest years on five rockweed coves, and see what the weed and the tides allow over a decade.">
  <link rel="icon" href="/icon.svg">
  %SCRIPTS%
  %STYLES%
</head>
<body></body>
</html>
