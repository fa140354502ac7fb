<!doctype html>
<html lang="en">
<head>
  <meta charset="utf-8">
  <meta name="viewport" content="width=device-width, initial-scale=1">
  <meta name="description" content="Sort out a crowded lambing shed, where ewes know their lambs by smell.">
  <title>Whose Lamb Is This</title>
  %SCRIPTS%
  %STYLES%
</head>
<body></body>
</html>
