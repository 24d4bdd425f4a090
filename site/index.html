<!doctype html>
<html lang="en">
<head>
  <meta charset="utf-8">
  <meta name="viewport" content="width=device-width, initial-scale=1">
  <title>Highlights Into Study Cards</title>
  <meta name="description" content="Highlight facts in a chapter, and get fill-in-the-blank cards to practice and print.">
  %SCRIPTS%
  %STYLES%
</head>
<body></body>
</html>
