<!doctype html>
<html lang="en">
<head>
  <meta charset="utf-8">
  <meta name="viewport" content="width=device-width, initial-scale=1">
  <title>Which Cross Comes Next</title>
  <meta name="description" content="A millet breeder's adviser: it infers hidden genes, and says which cross to make and how many seedlings to raise.">
  <link rel="icon" href="/icon.svg">
  %SCRIPTS%
  %STYLES%
</head>
<body></body>
</html>
