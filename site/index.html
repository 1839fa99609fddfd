<!doctype html>
<html lang="en">
<head>
  <meta charset="utf-8">
  <meta name="viewport" content="width=device-width, initial-scale=1">
  <title>Where the Gold Comes From</title>
  <meta name="description" content="Follow a game's items through recipes, shops and rewards, and find the loops that make players rich for free.">
  <link rel="icon" href="coin.svg">
  %SCRIPTS%
  %STYLES%
</head>
<body></body>
</html>
