<!doctype html>
<html lang="en">
<head>
  <meta charset="utf-8">
  <meta name="viewport" content="width=device-width, initial-scale=1">
  <title>Great Works of Frost</title>
  <meta name="description" content="Engineer an aqueduct of frost on a night bus window, and carry one drop of water to a ladybird at sunrise.">
  <link rel="icon" href="/icon.svg">
  %SCRIPTS%
  %STYLES%
</head>
<body></body>
</html>
