<!doctype html>
<html lang="en">
<head>
  <meta charset="utf-8">
  <meta name="viewport" content="width=device-width, initial-scale=1">
  <meta name="description" content="The groceries dance whenever the door shuts. Can you put them back from memory?">
  <meta name="theme-color" content="#1c1b3a">
  <link rel="icon" href="icon.svg" type="image/svg+xml">
  <title>After the Fridge Party</title>
  %SCRIPTS%
  %STYLES%
</head>
<body></body>
</html>
