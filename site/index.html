<!doctype html>
<html lang="en">
<head>
  <meta charset="utf-8">
  <meta name="viewport" content="width=device-width, initial-scale=1">
  <title>Swimming With Every Arm</title>
  <meta name="description" content="A puzzle: twitch one arm of a feather star, and ride the wave through the reef.">
  <!-- With no icon named, a browser asks for /favicon.ico and logs an error. -->
  <link rel="icon" href="data:,">
  %SCRIPTS%
  %STYLES%
</head>
<body></body>
</html>
