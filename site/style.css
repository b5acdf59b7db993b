@import "stet/look";

@palette { color: #b3231b; gray: warm }

:root {
  --paper: #f7e9c6;
  --ink: #24140e;
  --red: #b3231b;
  --gold: #f4b62c;
  --navy: #16314a;

  /* The ship's four coats of paint. */
  --coat-0: #16525c;
  --coat-1: #1d4573;
  --coat-2: #1f5c48;
  --coat-3: #1b5670;
}
