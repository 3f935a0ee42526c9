<!doctype html>
<html lang="en">
<head>
  <meta charset="utf-8">
  <meta name="viewport" content="width=device-width, initial-scale=1">
  <title>Googly Eyes on Everything</title>
  <meta name="description" content="Stick rattling eyes on a deep-sea fish or any doodle, shake it, and collect the faces that it makes.">
  <meta name="theme-color" content="#061426">
  <link rel="icon" href="/icon.svg">
  %SCRIPTS%
  %STYLES%
</head>
<body></body>
</html>
