<!doctype html>
<html lang="en">
<head>
  <meta charset="utf-8">
  <meta name="viewport" content="width=device-width, initial-scale=1">
  <meta name="description" content="A register of what roommates bought together, which settles who keeps what.">
  <link rel="icon" href="./icon.svg">
  <title>Whose Sofa?</title>
  %SCRIPTS%
  %STYLES%
</head>
<body></body>
</html>
