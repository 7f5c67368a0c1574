<!doctype html>
<html lang="en">
<head>
  <meta charset="utf-8">
  <meta name="viewport" content="width=device-width, initial-scale=1">
  <title>It Was This Big</title>
  <meta name="description" content="Tell a fishing tale with a stretchable tape measure, while a carpenter, a cook and a schoolteacher check your numbers.">
  <link rel="icon" href="/icon.svg">
  %SCRIPTS%
  %STYLES%
</head>
<body></body>
</html>
