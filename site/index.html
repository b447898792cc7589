<!doctype html>
<html lang="en">
<head>
  <meta charset="utf-8">
  <meta name="viewport" content="width=device-width, initial-scale=1">
  <title>Cylinder Sequence Trainer</title>
  <meta name="description" content="Draw a stroke diagram for air cylinders, find where it jams, and cure it with the cascade method.">
  <link rel="icon" href="/icon.svg">
  %SCRIPTS%
  %STYLES%
</head>
<body></body>
</html>
