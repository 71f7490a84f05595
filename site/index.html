<!doctype html>
<html lang="en">
<head>
  <meta charset="utf-8">
  <meta name="viewport" content="width=device-width, initial-scale=1">
  <meta name="description" content="Dial in two profiles, and get a vase whose outline shows one pair of faces, then the other as it turns.">
  <title>A Vase Between Faces</title>
  %SCRIPTS%
  %STYLES%
</head>
<body></body>
</html>
