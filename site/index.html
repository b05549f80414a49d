<!doctype html>
<html lang="en">
<head>
  <meta charset="utf-8">
  <meta name="viewport" content="width=device-width, initial-scale=1">
  <title>Three Strokes for Nine Holes</title>
  <meta name="description" content="Invent just three golf strokes, then play a whole course by reusing them in different orders.">
  <meta name="theme-color" content="#0c1c15">
  <link rel="icon" href="/icon.svg">
  %SCRIPTS%
  %STYLES%
</head>
<body></body>
</html>
