<!doctype html>
<html lang="en">
<head>
  <meta charset="utf-8">
  <meta name="viewport" content="width=device-width, initial-scale=1">
  <title>The Lemonade Lander</title>
  <meta name="description" content="Fly a soda bottle round the kitchen. Waggle it for pressure, and land on the coasters.">
  <link rel="icon" href="/lemon.svg">
  %SCRIPTS%
  %STYLES%
</head>
<body></body>
</html>
