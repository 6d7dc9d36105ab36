<!doctype html>
<html lang="en">
<head>
  <meta charset="utf-8">
  <meta name="viewport" content="width=device-width, initial-scale=1">
  <meta name="description" content="Fit bends of glowing wire into a quiz show’s number display until the statement is true.">
  <meta name="theme-color" content="#140b2b">
  <link rel="icon" href="/icon.svg">
  <title>Bent Wire Arithmetic</title>
  %SCRIPTS%
  %STYLES%
</head>
<body></body>
</html>
