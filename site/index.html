<!doctype html>
<html lang="en">
<head>
  <meta charset="utf-8">
  <meta name="viewport" content="width=device-width, initial-scale=1">
  <meta name="description" content="A dice game. Compose your own bet, and a flea circus ringmaster prices it by its true odds.">
  <meta name="theme-color" content="#24101a">
  <title>Announce Your Own Stunt</title>
  <link rel="icon" href="/icon.svg">
  %SCRIPTS%
  %STYLES%
</head>
<body></body>
</html>
