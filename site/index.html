<!doctype html>
<html lang="en">
<head>
  <meta charset="utf-8">
  <meta name="viewport" content="width=device-width, initial-scale=1">
  <title>Trend Line With Knots</title>
  <meta name="description" content="Drag the joints of a trend line through your data, and learn from withheld points whether each bend is earned.">
  %SCRIPTS%
  %STYLES%
</head>
<body></body>
</html>
