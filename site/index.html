<!doctype html>
<html lang="en">
<head>
  <meta charset="utf-8">
  <meta name="viewport" content="width=device-width, initial-scale=1">
  <title>Every Drop Finds the Drain</title>
  <meta name="description" content="Lay sloping tiles without a step, then pour green dye to see whether the whole floor drains.">
  <link rel="icon" href="/icon.svg">
  %SCRIPTS%
  %STYLES%
</head>
<body></body>
</html>
