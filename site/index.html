<!doctype html>
<html lang="en">
<head>
  <meta charset="utf-8">
  <meta name="viewport" content="width=device-width, initial-scale=1">
  <title>The Serpent and the Mountain</title>
  <meta name="description" content="Lead the serpent Vasuki, spin Mount Mandara, and churn treasures out of a paper sea of milk.">
  %SCRIPTS%
  %STYLES%
</head>
<body></body>
</html>
