<!doctype html>
<html lang="en">
<head>
  <meta charset="utf-8">
  <meta name="viewport" content="width=device-width, initial-scale=1">
  <title>House Addition Preview</title>
  <meta name="description" content="Design a home addition, and see where it breaks your neighborhood's guidelines.">
  %SCRIPTS%
  %STYLES%
</head>
<body></body>
</html>
