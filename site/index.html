<!doctype html>
<html lang="en">
<head>
  <meta charset="utf-8">
  <meta name="viewport" content="width=device-width, initial-scale=1">
  <title>Pour Until It Sings</title>
  <meta name="description" content="Tune eight singing wineglasses by ear, then hear a melody played on the set you made.">
  <meta name="theme-color" content="#0a0e1c">
  <link rel="icon" href="icon.svg">
  %SCRIPTS%
  %STYLES%
</head>
<body></body>
</html>
