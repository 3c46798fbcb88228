<!doctype html>
<html lang="en">
<head>
  <meta charset="utf-8">
  <meta name="viewport" content="width=device-width, initial-scale=1">
  <title>Giving Day Match Room</title>
  <meta name="description" content="Rehearse a giving day: time your appeals, claim the matching offers and unwind failed payments.">
  %SCRIPTS%
  %STYLES%
</head>
<body></body>
</html>
