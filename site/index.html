<!doctype html>
<html lang="en">
<head>
  <meta charset="utf-8">
  <meta name="viewport" content="width=device-width, initial-scale=1">
  <meta name="description" content="Warm and cool a tourmaline to lift ash and glitter from a hearth, and sort them into dishes.">
  <meta name="theme-color" content="#130d0b">
  <title>The Ash Puller</title>
  %SCRIPTS%
  %STYLES%
</head>
<body></body>
</html>
