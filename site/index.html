<!doctype html>
<html lang="en" class="dark">
<head>
  <meta charset="utf-8">
  <meta name="viewport" content="width=device-width, initial-scale=1">
  <meta name="description" content="Work out where the furniture is from a robot vacuum's log, while the cat's tail hides some of the numbers.">
  <meta name="theme-color" content="#1b1733">
  <title>The Cat's Cleaning Log</title>
  <link rel="icon" href="/icon.svg">
  %SCRIPTS%
  %STYLES%
</head>
<body></body>
</html>
