{parking/cost>Permits already cost too much,<parking/cost} and {parking>the plan
removes {shade>the only lot with trees.<parking} Please keep the oaks.<shade}

Thank you for asking.
