<!doctype html>
<html lang="en">
<head>
  <meta charset="utf-8">
  <meta name="viewport" content="width=device-width, initial-scale=1">
  <meta name="description" content="A board game of mental arithmetic. Stand on the factors of an enemy’s square to take it.">
  <meta name="theme-color" content="#0b1020">
  <link rel="icon" href="/icon.svg">
  <title>Siege on the Number Spiral</title>
  %SCRIPTS%
  %STYLES%
</head>
<body></body>
</html>
