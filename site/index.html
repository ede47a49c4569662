<!doctype html>
<html lang="en">
<head>
  <meta charset="utf-8">
  <meta name="viewport" content="width=device-width, initial-scale=1">
  <title>The Ministry of Directions</title>
  <meta name="description" content="Direct visitors around a tower that adds a department whenever you send someone wrong.">
  %SCRIPTS%
  %STYLES%
</head>
<body></body>
</html>
