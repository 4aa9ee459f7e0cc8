<!doctype html>
<html lang="en">
<head>
  <meta charset="utf-8">
  <meta name="viewport" content="width=device-width, initial-scale=1">
  <title>Paper Questionnaire Writer</title>
  <meta name="description" content="Type survey questions and who should be asked them, and print a paper form with its skips worked out.">
  %SCRIPTS%
  %STYLES%
</head>
<body></body>
</html>
