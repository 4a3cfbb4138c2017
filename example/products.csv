code,title
cup,Blue cup
jam,""
pot,
tea,"""Earl"" Grey"
