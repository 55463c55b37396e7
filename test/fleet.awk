# Prints a scenario with `mirrors` of one `allowance`, which reset on different days, for `days`.
# Its `files` of 1GB are spread over them, and are each wanted `per_day` times a day.
BEGIN {
  printf "{\"start\": \"2027-01-01\", \"days\": %d, \"mirrors\": [", days
  for (m = 0; m < mirrors; m++)
    printf "%s{\"name\": \"m%d\", \"allowance\": \"%s\", \"reset_day\": %d}",
      m ? "," : "", m, allowance, 1 + m % 28
  printf "], \"files\": ["
  for (f = 0; f < files; f++)
    printf "%s{\"name\": \"f%d\", \"size\": \"1GB\", \"mirror\": \"m%d\", \"per_day\": %d}",
      f ? "," : "", f, f % mirrors, per_day
  print "]}"
}
