<!doctype html>
<html lang="en">
<head>
  <meta charset="utf-8">
  <meta name="viewport" content="width=device-width, initial-scale=1">
  <title>Girders for a Sleepwalker</title>
  <meta name="description" content="Hang and counterweight girders, so that a sleepwalker's own weight swings each one into place.">
  <link rel="icon" href="/icon.svg">
  %SCRIPTS%
  %STYLES%
</head>
<body></body>
</html>
