{parking>Permits already cost too much, and the plan
removes the only lot with trees.<parking} {shade>Please keep the oaks.<shade}

Thank you for asking.
