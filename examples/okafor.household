name = The Okafor family
earnings = 400      # a week, before tax
hourly_pay = 16

# The rules can use any of these.
adults = 1
children = 2
school_children = 1
rent = 260
childcare = 190
savings = 800
