{"title":"Twists & Clues","lineup":{"pieces":[{"id":1,"kind":{"own":{"name":"Sudoku","purpose":{"puzzle":"nine"},"size":"half"}}},{"id":2,"kind":{"own":{"name":"Letters","purpose":"editorial","size":"whole"}}},{"id":3,"kind":"giant_maze"},{"id":4,"kind":{"own":{"name":"Sudoku","purpose":{"puzzle":"nine"},"size":"half"}}},{"id":5,"kind":"half_ad"}],"next_id":6,"catalog":{"designs":[{"name":"Sudoku","purpose":{"puzzle":"nine"},"size":"half"},{"name":"Letters","purpose":"editorial","size":"whole"}],"unticked":[{"own":{"name":"Sudoku","purpose":{"puzzle":"nine"},"size":"half"}},"giant_maze"]}},"job":{"order":{"posted_copies":3000,"shop_copies":2000,"trim":"regular","grammage":70,"inks":"spot"},"printer":{"stet_version":2,"of_32":{"is_offered":true,"setup_sheets":400,"folding":30.00},"of_16":{"is_offered":true,"setup_sheets":300,"folding":20.00},"of_8":{"is_offered":true,"setup_sheets":200,"folding":14.00},"of_4":{"is_offered":true,"setup_sheets":150,"folding":10.00},"plate":55.00,"paper_per_kg":1.400,"spoilage":3.00,"press":40.00,"stapling":45.00,"gluing":140.00,"max_stapled_pages":64},"post":{"stet_version":2,"first_grams":60,"first_price":0.520,"step_grams":20,"step_price":0.110,"wrapper_grams":8}},"ad_page_price":450.00}
