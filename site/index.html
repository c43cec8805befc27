<!doctype html>
<html lang="en">
<head>
  <meta charset="utf-8">
  <meta name="viewport" content="width=device-width, initial-scale=1">
  <meta name="description" content="Every key pours a different ingredient. Fill drink orders by finding the right words.">
  <link rel="icon" href="/icon.svg">
  <title>The Cocktail Typewriter</title>
  %SCRIPTS%
  %STYLES%
</head>
<body></body>
</html>
