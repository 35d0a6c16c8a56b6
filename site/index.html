<!doctype html>
<html lang="en">
<head>
  <meta charset="utf-8">
  <meta name="viewport" content="width=device-width, initial-scale=1">
  <meta name="description" content="Nudge lidded bowls into one another on a round pool, and deduce how many pearls each carries from the way they rebound.">
  <meta name="theme-color" content="#0b171b">
  <link rel="icon" href="icon.svg">
  <title>Covered Bowls Adrift</title>
  %SCRIPTS%
  %STYLES%
</head>
<body></body>
</html>
