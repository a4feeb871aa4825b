<!doctype html>
<html lang="en">
<head>
  <meta charset="utf-8">
  <meta name="viewport" content="width=device-width, initial-scale=1">
  <meta name="description" content="Zoom through every release of a double pendulum, and find the calm islands in its chaos.">
  <meta name="theme-color" content="#070a14">
  <link rel="icon" href="icon.svg">
  <title>Map of Every Swing</title>
  %SCRIPTS%
  %STYLES%
</head>
<body></body>
</html>
