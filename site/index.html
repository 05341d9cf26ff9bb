<!doctype html>
<html lang="en">
<head>
  <meta charset="utf-8">
  <meta name="viewport" content="width=device-width, initial-scale=1">
  <title>The Headmaster's Teapot Rebus</title>
  <meta name="description" content="The headmaster has become a teapot. Spell out his orders by adding and subtracting the things in the room.">
  <link rel="icon" href="icon.svg">
  %SCRIPTS%
  %STYLES%
</head>
<body></body>
</html>
