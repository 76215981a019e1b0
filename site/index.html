<!doctype html>
<html lang="en">
<head>
  <meta charset="utf-8">
  <meta name="viewport" content="width=device-width, initial-scale=1">
  <title>Read the Puddle</title>
  <meta name="description" content="Identify a neon sign from its shattered reflection, before the next taxi hits the water.">
  <meta name="theme-color" content="#07070e">
  %SCRIPTS%
  %STYLES%
</head>
<body></body>
</html>
