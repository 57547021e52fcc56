<!doctype html>
<html lang="en">
<head>
  <meta charset="utf-8">
  <meta name="viewport" content="width=device-width, initial-scale=1">
  <title>Eyes Shut, Little Vacuum</title>
  <meta name="description" content="A one-button game. Blindfold a timid robot vacuum to get it over dark rugs, and mind the stairs.">
  %SCRIPTS%
  %STYLES%
</head>
<body></body>
</html>
