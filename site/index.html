<!doctype html>
<html lang="en">
<head>
  <meta charset="utf-8">
  <meta name="viewport" content="width=device-width, initial-scale=1">
  <title>Lines That Fold Away</title>
  <meta name="description" content="Draw a curve, and it becomes a chain of scissor joints that folds into a suitcase.">
  %SCRIPTS%
  %STYLES%
</head>
<body></body>
</html>
