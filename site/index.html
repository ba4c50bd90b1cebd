<!doctype html>
<html lang="en">
<head>
  <meta charset="utf-8">
  <meta name="viewport" content="width=device-width, initial-scale=1">
  <title>Cauliflower Made of Cauliflowers</title>
  <meta name="description" content="Cover a plant with shrunken copies of itself, and watch them regrow the whole.">
  <link rel="icon" href="icon.svg">
  %SCRIPTS%
  %STYLES%
</head>
<body></body>
</html>
